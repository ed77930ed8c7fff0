# The peer's address, and then its X-Forwarded-For header.
10.0.1.5:40112 203.0.113.9, 198.51.100.7
[::ffff:10.0.1.5]:40113 127.0.0.1, 203.0.113.9, 198.51.100.200
198.51.100.7:51000 [2001:db8::7]:4711
10.0.1.6:40114 203.0.113.9, unknown, 198.51.100.7
10.0.1.5:40115
[fe80::1%eth0]:50000 10.0.1.5
