// What everyone on a job's hiring team may know about a candidate.
import ./job_details { Line, Note }

pub type PersonName = Text
  where not it.is_blank() and it.char_count() <= 100, "Enter a name of up to 100 characters."

pub type LinkText = Text where it.size <= 1_000, "That link is too long. Keep it to 1,000 bytes."

// A new link also has to have a button. One that an earlier release saved may not.
pub type Link = LinkText
  where it.is_empty() or it.starts_with("https://") or it.starts_with("http://"),
    "Enter a link that begins with https://."

// Where a link's button leads. It's none if there's no button.
pub fn href_of(link: Str) -> Href? {
  if link.is_empty() { none } else { safe_href(link) }
}

pub data Profile { name: PersonName, headline: Line = "", link: Link = "", background: Note = "" }
