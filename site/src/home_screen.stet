// The first screen: someone's estates, and the form that starts another.
import router
import ../../src/estates { Overview }
import ./estate_page { your_part }
import ./layout { Field, Shell }
import ./progress { StageBadge }

view HomeScreen() at "/" in Shell {
  live mine = await Server.estates.mine()

  <title>"Your estates"</title>
  <main class="flow">
    <h1>"Your estates"</h1>
    <div class="with-aside">
      <div>
        if @mine.is_empty() {
          <p class="empty">
            "No estates yet. If you're an heir, yours will appear once the executor adds the address that you signed in with."
          </p>
        }
        <ul class="estates">
          for estate in @mine { <EstateCard estate={estate}/> }
        </ul>
      </div>
      <StartForm/>
    </div>
  </main>
}

view EstateCard(estate: Overview) {
  <li>
    <a class="card" href="/estates/{estate.id}">
      <hgroup>
        <h2>{estate.details.name}</h2>
        <p>{your_part(estate)}</p>
      </hgroup>
      <StageBadge stage={estate.stage}/>
    </a>
  </li>
}

view StartForm() {
  <form
    class="card"
    on.submit={
      id = await Server.estates.start(form)
      router.push("/estates/{id}")
    }
  >
    <hgroup>
      <h2>"Are you an executor?"</h2>
      <p>"Start an estate, and then list its belongings and its heirs."</p>
    </hgroup>
    <Field label="Name of the estate" name="name" placeholder="Rose Alder's estate" required/>
    <button class="primary">"Start an estate"</button>
  </form>
}
