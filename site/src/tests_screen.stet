// The tests that the museum can carry out.
import ../../src/mineral_tests
import ../../src/reference { Test }
import ./layout { Shell }
import ./terms { HarmBadge, TermsText }

view TestsScreen() at "/tests" in Shell {
  live tests = await Server.mineral_tests.list()

  <title>"Tests"</title>
  <header>
    <hgroup>
      <h1>"Tests"</h1>
      <p>
        "What we can do to a specimen. Any test that leaves a mark needs its owner's permission."
      </p>
    </hgroup>
  </header>
  if @tests.is_empty() {
    <p class="empty">"The curators haven't described any tests yet."</p>
  }
  <div class="cards">
    for test in @tests { <TestCard test={test}/> }
  </div>
}

view TestCard(test: Test) {
  <article class="card stack">
    <header class="row"><h2>{test.terms.name}</h2><HarmBadge terms={test.terms}/></header>
    <TermsText terms={test.terms}/>
    <ul class="tags" aria-label="Possible results">
      for outcome in test.outcomes { <li>{outcome.label}</li> }
    </ul>
  </article>
}
