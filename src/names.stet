// Which spellings are one person's name, for employees and dependents alike.
import unicode

// "LEE, ANN" and "Ann Lee" have the same key.
pub fn name_key(name: Str) -> Text {
  (last, first) = name.cut(',')
  unicode.name_key(unicode.words("{first else ""} {last}").join(" "))
}
