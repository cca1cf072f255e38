// The tests that the museum can carry out.
import ../../src/account
import ../../src/mineral_tests
import ../../src/reference { Test }
import ./layout { Shell }
import ./terms { HarmBadge, TermsText }
import ./test_editor { TestEditor }

view TestsScreen() at "/tests" in Shell {
  live tests = await Server.mineral_tests.list()
  live is_curator = await Server.account.is_curator()
  var is_adding = false

  <title>"Tests"</title>
  <header>
    <hgroup>
      <h1>"Tests"</h1>
      <p>
        "What we can do to a specimen. Any test that leaves a mark needs its owner's permission."
      </p>
    </hgroup>
    if @is_curator {
      <button class="primary" on.click={@is_adding = true}>"Add a test"</button>
    }
  </header>
  if @is_adding { <TestEditor saved={none} on.close={@is_adding = false}/> }
  if @tests.is_empty() {
    <p class="empty">"The curators haven't described any tests yet."</p>
  }
  <div class="cards">
    for test in @tests { <TestCard test={test} may_edit={@is_curator}/> }
  </div>
}

view TestCard(test: Test, may_edit: Bool) {
  var is_editing = false

  <article class="card">
    <div class="row">
      <h2>{test.terms.name}</h2>
      if test.is_retired { <span class="badge danger">"Retired"</span> }
      <HarmBadge terms={test.terms}/>
    </div>
    <TermsText terms={test.terms}/>
    <ul class="tags" aria-label="Possible results">
      for outcome in test.outcomes { <li>{outcome.label}</li> }
    </ul>
    if may_edit {
      verb = if test.is_retired { "Bring back" } else { "Retire" }
      <div class="row actions">
        <button class="small" aria-label="Edit {test.terms.name}" on.click={@is_editing = true}>
          "Edit"
        </button>
        <button
          class="small ghost"
          aria-label="{verb} {test.terms.name}"
          on.click={await Server.mineral_tests.set_retired(test.id, not test.is_retired)}
        >
          {verb}
        </button>
      </div>
    }
    if @is_editing {
      <TestEditor saved={copy test} on.close={@is_editing = false}/>
    }
  </article>
}
