// What a packet means. This is written from SPEC.md and NOTES.md for the claims to use, and shares
// no code with the sorts that it judges.
import ./model { Node }

// An alternative array's default is the first item that's tagged x-default, or else its first.
pub spec fn default_at(items: [Node]) -> Int {
  items.find_where(item => item.language == "x-default") else 0
}

pub spec fn are_translations(items: [Node]) -> Bool {
  every item in items {
    item.value is :text(_) and item.language is some(tag) and tag != ""
  }
}
