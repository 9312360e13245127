// The record of what was corrected in each pause.
import locale
import ../../src/corrections { Detail, Reopening, Version }

pub view CorrectionsCard(record: List<Reopening>) {
  <div class="card stack corrections">
    <h2>"Corrections to the lists"</h2>
    for reopening in record {
      <div>
        <h3>"Wishes reopened on {locale.moment_date(reopening.at)}"</h3>
        <ul>
          for heir in reopening.heirs {
            <li>
              <Name text={heir.name}/>
              if heir.is_added { " was added as an heir." } else { " was removed as an heir." }
            </li>
          }
          for item in reopening.items {
            <li>
              match item.change {
                :added(name) => { <Name text={name}/> " was added." }
                :removed(name) => { <Name text={name}/> " was removed." }
                :edited(was, now, details) => <Edits was={was} now={now} details={details}/>
              }
            </li>
          }
        </ul>
      </div>
    }
  </div>
}

// A sentence for each way in which a belonging changed.
view Edits(was: Version, now: Version, details: List<Detail>) {
  if was.name != now.name {
    <Name text={was.name}/> " was renamed " <Name text={now.name}/> ". "
  }
  if was.willed_to != now.willed_to {
    <Name text={now.name}/>
    if now.willed_to is some(recipient) {
      " is now willed to " <Name text={recipient}/>
      if was.willed_to is some(earlier) { ", and no longer to " <Name text={earlier}/> }
    } else if was.willed_to is some(earlier) {
      " is no longer willed to " <Name text={earlier}/>
    }
    ". "
  }
  if not details.is_empty() {
    <Name text={now.name}/> "'s {locale.list(details.map(detail => Text(detail.name)))} changed."
  }
}

// The executor chose each name, so it's set apart, and can't reword or reverse its sentence.
pub view Name(text: Str) { <b><bdi>{text}</bdi></b> }
