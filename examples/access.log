10.0.1.5 - - [06/Jan/2027:10:00:00 +0000] "GET / HTTP/1.1" 200 5 "-" "curl/8.5.0" "203.0.113.9, 198.51.100.7"
10.0.1.5 - - [06/Jan/2027:10:00:01 +0000] "GET /health HTTP/1.1" 200 2 "-" "probe/1.0" "-"
10.0.1.5 - - [06/Jan/2027:10:00:02 +0000] "GET / HTTP/1.1" 200 5 "-" "6.6.6.6"
