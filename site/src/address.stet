// The page's addresses, which say what's open, so that it can be shared and Back works.
import browser
import router
import web
import ./choice { Choice }
import ./cut_link { without_cut_character }
import ./draft { Draft, is_untitled, name_with }
import ./spelling { spell_steps, spell_yard }

pub fn of_workshop() -> Href { "?workshop" }

pub fn is_workshop() -> Bool {
  router.query("rampage") is none and router.query("workshop") is not none
}

pub fn of_choice(choice: Choice) -> Href {
  if choice is :homemade(made, title) { return of_draft(Draft { design: made.design, title }) }
  "?rampage={choice.name()}"
}

// The title comes last, so a link that has lost its end loses that first.
pub fn of_draft(draft: Draft) -> Href {
  (yard, steps) = (spell_yard(draft.design), spell_steps(draft.design))
  if is_untitled(draft.title) { return "?yard={yard}&steps={steps}" }
  "?yard={yard}&steps={steps}&title={draft.title}"
}

pub fn in_full(query: Href) -> Text { "{window.origin}{router.url.cut('?').0}{query}" }

// Either part is enough, so that a link is still known for one when the other is damaged.
pub fn is_homemade() -> Bool {
  router.query("rampage") is none
    and (router.query("yard") is not none or router.query("steps") is not none)
}

// A homemade rampage's letters are joined into the name that it's saved under, though
// `Choice.named` has to cut them apart. The rampage in hand is saved as just a name, so that has to
// be done anyway, and this way one proved reader serves both.
pub fn name() -> Text {
  if not is_homemade() { return router.query("rampage") else "" }
  name_with(router.query("yard") else "", router.query("steps") else "")
}

pub fn typed_title() -> Text {
  pairs = web.query_pairs(without_cut_character(router.url))
  pairs.first_where(((name, _)) => name == "title")?.1 else ""
}
