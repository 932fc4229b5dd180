// Each tree wears a numbered tag, and people speak of trees by a range of those.
import fields

pub type Tag = Int where 1 <= it <= 999_999_999, "Enter a tag's number."

// Both ends are included. The limit on its length catches a slip such as 101 to 12000.
pub data TagRange { first: Tag, last: Tag }
  where first <= last < first + 1_000,
    "Go from a lower tag to a higher one, with at most 1,000 trees."

pub TagRange is fields.Fields

// Tags in order, with none twice.
pub type TagList = List<Tag> where is_ascending(it)

fn is_ascending(tags: [Tag]) -> Bool {
  claim result == every i in 1..tags.size { tags[i - 1] < tags[i] }

  for i in 1..tags.size {
    if tags[i - 1] >= tags[i] { return false }
  }

  true
}

pub fn TagRange.count(self) -> Size { @last - @first + 1 }

pub fn TagRange.has(self, tag: Tag) -> Bool { @first <= tag <= @last }

pub fn TagRange.overlaps(self, other: TagRange) -> Bool {
  @first <= other.last and other.first <= @last
}

pub fn TagRange.label(self) -> Text {
  if @first == @last { "{@first}" } else { "{@first}–{@last}" }
}

// Returns none unless `tag` comes straight after the range, and there's room for it.
pub fn TagRange.extended_to(self, tag: Tag) -> TagRange? {
  if tag == @last + 1 and @count() < 1_000 { TagRange { first: @first, last: tag } } else { none }
}

// Names tags that are in order, with neighbors as a range, as in "105–107, 112".
pub fn list_text(tags: [Tag]) -> Text {
  var spans = List<(Tag, Tag)>()
  for tag in tags {
    if spans.last()?.1 == tag - 1 { spans[spans.size - 1].1 = tag } else { spans.push((tag, tag)) }
  }

  spans.map(((first, last)) => if first == last { "{first}" } else { "{first}–{last}" }).join(", ")
}

expect list_text([1, 3, 4, 5, 7, 8]) == "1, 3–5, 7–8"
