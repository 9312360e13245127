// Labels that tell apart the belongings that have the same name.
import ./plain_text { name_key, on_one_line }

// Numbers the names that read alike, in order, as "Watch (1)" and "Watch (2)". A number is skipped
// if another belonging is already called that.
pub fn told_apart(names: [Text]) -> List<Text> {
  claim result.size == names.size
  claim result.all_distinct(label => name_key(label))

  // A name that's like no other stays as it is.
  claim every at, name in names {
    names.count(other => name_key(other) == name_key(name)) > 1 or result[at] == name
  }

  keys = names.map(name => name_key(name))
  lone_keys = keys.filter(key => keys.count(other => other == key) == 1)
  var taken = Set.of(lone_keys)
  var last_numbers = Map<Text, Int>(), labels = List<Text>()
  for at, name in names {
    invariant labels.size == at and labels.all_distinct(label => name_key(label))
    invariant every key in lone_keys { taken.has(key) }
    invariant every done, label in labels {
      taken.has(name_key(label))
        and if lone_keys.has(keys[done]) {
          label == names[done]
        } else {
          not lone_keys.has(name_key(label))
        }
    }

    if lone_keys.has(keys[at]) {
      labels.push(name)
    } else {
      labels.push(numbered(name, edit last_numbers.get_or_insert(keys[at], 0), edit taken))
    }
  }

  labels
}

// The name with the next number that gives it a key which isn't taken yet.
fn numbered(name: Str, edit number: Int, edit taken: Set<Text>) -> Text {
  claim not (old taken).has(name_key(result))
  claim every key: Text {
    taken.has(key) == ((old taken).has(key) or key == name_key(result))
  }

  loop {
    invariant every key: Text { taken.has(key) == (old taken).has(key) }

    number += 1
    label = "{on_one_line(name)} ({number})"
    if taken.add(name_key(label)) { return label }
  }
}
