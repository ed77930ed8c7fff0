// The Go side of netip.stet. stet adds its types and a main function to this package.
package main

import (
	"encoding/binary"
	"net/netip"
	"strings"
)

// ParseHops reads each text as an address, and gives nil for one that isn't.
func ParseHops(texts [][]byte) []Ip {
	ips := make([]Ip, len(texts))
	for i, text := range texts {
		if address, ok := parseHop(string(text)); ok {
			ips[i] = toIp(address)
		}
	}
	return ips
}

// parseHop accepts 192.0.2.1, 192.0.2.1:80, ::ffff:192.0.2.1:80, 2001:db8::1, [2001:db8::1] and
// [2001:db8::1]:80.
func parseHop(text string) (netip.Addr, bool) {
	if strings.HasPrefix(text, "[") && strings.HasSuffix(text, "]") {
		address, err := netip.ParseAddr(text[1 : len(text)-1])
		return address, err == nil && address.Is6()
	}
	if address, err := netip.ParseAddr(text); err == nil {
		return address, true
	}
	// netip only takes a port after IPv6 in brackets, but dotted numbers show where the address ends.
	if colon := strings.LastIndexByte(text, ':'); colon >= 0 && isWrappedAndDotted(text[:colon]) {
		text = "[" + text[:colon] + "]" + text[colon:]
	}
	endpoint, err := netip.ParseAddrPort(text)
	return endpoint.Addr(), err == nil
}

// isWrappedAndDotted is true of ::ffff:192.0.2.1, and false of ::ffff:c000:201.
func isWrappedAndDotted(text string) bool {
	address, err := netip.ParseAddr(text)
	return err == nil && address.Is4In6() && address.Zone() == "" && strings.Contains(text, ".")
}

// ParsePrefix reads a network or a lone address, and gives nil for anything else.
func ParsePrefix(text string) *Prefix {
	addressText, lengthText, hasLength := strings.Cut(text, "/")
	address, err := netip.ParseAddr(addressText)
	if err != nil {
		return nil
	}
	if !hasLength {
		return &Prefix{IP: toIp(address), Length: uint8(address.BitLen())}
	}

	// netip's prefixes can't have a zone, so the length is checked without it.
	prefix, err := netip.ParsePrefix(address.WithZone("").String() + "/" + lengthText)
	if err != nil {
		return nil
	}
	return &Prefix{IP: toIp(address), Length: uint8(prefix.Bits())}
}

func toIp(address netip.Addr) Ip {
	bytes := address.AsSlice()
	if address.Is4() {
		return IpV4{Bits: binary.BigEndian.Uint32(bytes)}
	}
	return IpV6{
		High: binary.BigEndian.Uint64(bytes[:8]),
		Low:  binary.BigEndian.Uint64(bytes[8:]),
		Zone: []byte(address.Zone()),
	}
}
