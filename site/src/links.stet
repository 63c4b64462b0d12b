// Links that someone has typed, to art or to references.
import icons { Icon }
import ../../share/writing { after_https }
import ./typed { isolated }

// Where a link leads, or none if it isn't a sound web address.
pub fn address_of(link: Str) -> Href? { safe_href("https://{try after_https(link)}") }

// This shows the link's host, so that people know where they're going.
pub view OutsideLink(link: Str, label: Str, ...a) {
  if address_of(link) is some(address) {
    <a class="outside" href={address} target="_blank" rel="noopener noreferrer" ...>
      <Icon name={icons.external_link}/>
      "{label} on {isolated(address.host_and_port())}"
    </a>
  } else {
    <p class="written">
      "This link may have a slip in it, and can't be opened from here: {isolated(link)}"
    </p>
  }
}
