fn spelling(text: Str) -> Text { parse(text).url }

test spelling {
  "https://example.org/news?page=2"     => "https://example.org/news?page=2"
  "HTTPS://Example.ORG.:443"            => "https://example.org/"
  "http://example.org:8080/a/../b#top"  => "http://example.org:8080/b"
  "http://www.example.org/Zürich today" => "http://www.example.org/Z%C3%BCrich%20today"
}

test "every spelling of a host is one site" {
  text =
    each("example.org", "WWW.Example.org.", "http://example.org:8080/a", "https://www.example.org")
  expect parse_site(text) == Site("example.org")
}

test "a subdomain is a site of its own" {
  expect parse_site("forum.example.org") == Site("forum.example.org")
}

test "only a web address is a page" {
  text = each("", "example.org", "--output=x", "file:///etc/passwd", "http://", "http://a/\nb")
  expect parse(text) fails :not_a_url
  expect parse("http://{"a".repeat(254)}/") fails :not_a_url
  expect parse("https://ann:secret@example.org/") fails :has_login
  expect parse_site("not a host") fails :not_a_site
}

test "an address that a report shows names the same page" (host: Text, path: Text) {
  page = parse("http://a{host}/{path}") catch _ { return }
  expect parse(page.url) == page
}

test "no scheme, port or path moves a page to another site" (port: u16, path: Text) {
  scheme = each("http", "HTTPS")
  host = each("example.org", "Example.ORG.", "www.example.org", "WWW.www.example.org")
  expect parse("{scheme}://{host}:{port}").site == Site("example.org")
  page = parse("{scheme}://{host}/{path}") catch _ { return }
  expect page.site == Site("example.org")
}

// A site's lock file is named for it, and one that couldn't be opened would put all captures on
// hold.
test "a site is always a file's name" (host: Text) {
  site =
    Text(parse_site("{each("", "www.", "www.www")}{host}{each("", ".", "..")}") catch _ { return })
  expect site is not "" | "." | ".." and not site.has('/') and site.size <= 255
}

test "two spellings of one IP address are one site" {
  expect parse_site("[2001:db8:0::01]") == parse_site("[2001:db8::1]")
  expect parse_site("[::ffff:192.0.2.1]") == parse_site("192.0.2.1")
}

fn spell_ipv6(groups: [u16], width: Int) -> Text {
  "[{groups.map(group => Int(group).hex(width)).join(":")}]"
}

test "IPv6 addresses are one site exactly when they're equal" (a: [u16; 8], b: [u16; 8]) {
  site = parse_site(spell_ipv6(a, 1))
  expect parse_site(spell_ipv6(a, 4).upper_ascii()) == site
  expect parse_site(Text(site)) == site
  expect (parse_site(spell_ipv6(b, 1)) == site) == (a == b)
}
