// The mark that a wish list puts on a belonging which was corrected after wishes first opened.
import ../../src/corrections { Reopening }
import ./quoted_name { QuotedName }

// `earlier_names` is newest first. A belonging that isn't edited has only been added.
pub data Mark { is_edited: Bool = false, earlier_names: List<Text> = [] }

// By item id.
pub fn marks_in(record: [Reopening]) -> Map<Text, Mark> {
  var marks = Map<Text, Mark>()
  for reopening in record {
    for item in reopening.items {
      edit mark = marks.get_or_insert(item.id, Mark {})
      :edited(was, now, _) = item.change else continue
      mark.is_edited = true
      if was.name != now.name and not mark.earlier_names.has(was.name) {
        mark.earlier_names.push(was.name)
      }
    }
  }

  marks
}

pub view CorrectionMark(mark: Mark) {
  <p class="mark">
    <span class="badge warning">
      if mark.is_edited { "Corrected" } else { "Added" }
    </span>
    for at, name in mark.earlier_names key at {
      if at == 0 { " Earlier called " } else { ", and before that " }
      <QuotedName text={name}/>
    }
  </p>
}
