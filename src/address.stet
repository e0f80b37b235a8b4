// The addresses of pages, and the sites that they belong to. Each has one spelling here, so that a
// second spelling can't get round a site's pause.
import addr
import url

// A host name in lower case, without "www.", or an IP address in its usual form.
pub type Site = distinct Text

pub data Address { url: Text, site: Site }

pub table Problem | message: Str {
  not_a_url       | "isn't an http or https address with a host name in ASCII"
  has_login       | "has a user name or a password, which everyone would see in the reports"
  not_a_site      | "isn't a host name, such as example.org"
}

const max_host_bytes = 253  // This limit comes from DNS.

pub fn parse(text: Str) -> Address {
  repaired = url.repair(text) else fail Problem.not_a_url
  parts = url.parse(repaired) else fail Problem.not_a_url
  scheme = parts.normalized_scheme() else fail Problem.not_a_url
  host = parts.normalized_host() else fail Problem.not_a_url
  if scheme is not "http" | "https" or host.size > max_host_bytes { fail Problem.not_a_url }
  if parts.userinfo is not none { fail Problem.has_login }

  usual_port = if scheme == "http" { 80 } else { 443 }
  var spelling = "{scheme}://{host}"
  if parts.port is some(port) and port != usual_port { spelling.add(":{port}") }
  spelling.add(if parts.path.is_empty() { "/" } else { url.remove_dot_segments(parts.path) })
  if parts.query is some(query) { spelling.add("?{query}") }
  Address { url: spelling, site: site_of(host) }
}

fn site_of(host: Str) -> Site {
  // An IPv6 address has many spellings. `url.parse` allows only one for IPv4.
  if addr.parse(host.trim_prefix("[").trim_suffix("]")) is some(ip) {
    plain = ip.unmapped()
    return Site(if plain is :v4(_) { "{plain}" } else { "[{plain}]" })
  }

  var name = host[..]
  while name.strip_prefix("www.") is some(rest) { name = rest }
  Site(copy name)
}

// Reads a host name, or the address of any page on the site.
pub fn parse_site(text: Str) -> Site {
  whole = if text.contains("://") { copy text } else { "http://{text}" }
  page = parse(whole) catch _ { fail Problem.not_a_site }
  page.site
}
