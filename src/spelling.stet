// When two names count as the same.
import unicode

// Names have the same key if they differ only in invisible characters, in case, in how an accent is
// encoded, in white space at their ends, or in which white space and how much parts their words.
pub fn key(name: Str) -> Text {
  visible = unicode.split_where(name, unicode.is_default_ignorable).join("")
  unicode.name_key(unicode.words(visible).join(" "))
}
