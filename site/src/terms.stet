// How a test's terms are shown, wherever someone reads them.
import icons { Icon }
import ../../src/reference { Terms }

pub view HarmBadge(terms: Terms) {
  if terms.mark is none {
    <span class="badge">"Harmless"</span>
  } else {
    <span class="badge warning">"Leaves a mark"</span>
  }
}

pub view TermsText(terms: Terms) {
  if not terms.method.is_blank() { <p class="muted prose">{terms.method}</p> }
  if terms.mark is some(mark) {
    <p class="mark"><Icon name={icons.pickaxe}/><span>{mark}</span></p>
  }
}
