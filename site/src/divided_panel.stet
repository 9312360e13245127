// What the overview says once an estate has been divided.
import locale
import ../../src/estates { Overview }

pub view DividedPanel(estate: Overview, at: Moment) {
  <hgroup>
    <h2>"The belongings have been divided"</h2>
    <p>
      "{estate.to_divide.with_noun("item", "items")} among {estate.heir_count} heirs, on {locale.moment_date(at)}."
    </p>
  </hgroup>
  <div class="row">
    <a class="button primary" href="/estates/{estate.id}/shares">"See the shares"</a>
    <a class="button" href="/estates/{estate.id}/handover">
      if estate.is_executor { "Open the checklist" } else { "Follow the handover" }
    </a>
  </div>
}
