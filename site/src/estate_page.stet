// The heading and the links that all of an estate's screens share.
import router
import ../../src/estates { Overview }
import ../../src/visits
import ./layout { Shell }

pub view EstatePage(id: Text, children: view()) at "/estates/{id}" in Shell {
  live estate = await Server.estates.overview(id)

  // The heir didn't ask for this, so a failure isn't shown. It's sent until it has been saved.
  task note_visit {
    run while @estate.is_first_visit

    loop {
      await Server.visits.note(id) catch _ {}
      await sleep(30s)
    }
  }

  <title>{@estate.details.name}</title>
  <main class="flow">
    <hgroup>
      <h1>{@estate.details.name}</h1>
      <p>{your_part(@estate)}</p>
    </hgroup>
    <nav class="sections" aria-label="This estate">
      <SectionLink to="/estates/{id}" section="">"Overview"</SectionLink>
      <SectionLink to="/estates/{id}/belongings" section="belongings">"Belongings"</SectionLink>
      if @estate.is_heir {
        <SectionLink to="/estates/{id}/wishes" section="wishes">"My wishes"</SectionLink>
      }
      if @estate.stage is :divided(_) {
        <SectionLink to="/estates/{id}/shares" section="shares">"Shares"</SectionLink>
        <SectionLink to="/estates/{id}/offers" section="offers">"Offers"</SectionLink>
        <SectionLink to="/estates/{id}/handover" section="handover">"Handover"</SectionLink>
      }
    </nav>
    children()
  </main>
}

view SectionLink(to: Href, section: Str, children: view()) {
  live is_current = (router.segments().get(2) else "") == section

  <a href={to} aria-current={if @is_current { "page" }}>
    children()
  </a>
}

pub fn your_part(estate: Overview) -> Text {
  match (estate.is_executor, estate.is_heir) {
    (true, true) => "You're the executor, and an heir"
    (true, false) => "You're the executor"
    (false, _) =>
      "You're an heir. The executor is {estate.executor_name} ({estate.executor_address})"
  }
}
