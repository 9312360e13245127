// The record of what was corrected in each pause.
import locale
import ../../src/corrections { Detail, Reopening, Version }
import ./quoted_name { QuotedName }

pub view CorrectionsCard(record: List<Reopening>) {
  <div class="card stack corrections">
    <h2>"Corrections to the lists"</h2>
    for reopening in record {
      <div>
        <h3>"Wishes reopened on {locale.moment_date(reopening.at)}"</h3>
        <ul>
          for heir in reopening.heirs {
            <li>
              <QuotedName text={heir.name}/>
              if heir.is_added { " was added as an heir." } else { " was removed as an heir." }
            </li>
          }
          for item in reopening.items {
            <li>
              match item.change {
                :added(name) => { <QuotedName text={name}/> " was added." }
                :removed(name) => { <QuotedName text={name}/> " was removed." }
                :edited(was, now, details) => <Edits was={was} now={now} details={details}/>
              }
            </li>
          }
        </ul>
      </div>
    }
  </div>
}

// A sentence for each way in which a belonging changed.
view Edits(was: Version, now: Version, details: List<Detail>) {
  if was.name != now.name {
    <QuotedName text={was.name}/> " was renamed " <QuotedName text={now.name}/> ". "
  }
  if was.willed_to != now.willed_to {
    <QuotedName text={now.name}/>
    if now.willed_to is some(recipient) {
      " is now willed to " <QuotedName text={recipient}/>
      if was.willed_to is some(earlier) { ", and no longer to " <QuotedName text={earlier}/> }
    } else if was.willed_to is some(earlier) {
      " is no longer willed to " <QuotedName text={earlier}/>
    }
    ". "
  }
  if not details.is_empty() {
    <QuotedName text={now.name}/>
    "'s {locale.list(details.map(detail => Text(detail.name)))} changed."
  }
}
