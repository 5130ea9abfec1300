import icons { Icon }
import widgets/toasts
import widgets/tooltips
import ./own/saved
import ./units/quantity { Sense }
import ./views/examples { Example }
import ./views/field { Field }
import ./views/sheet { Sheet }
import ./views/shelf { Section, Shelf }
import ./working/attempt { Attempt, Wording, wording_of }
import ./working/question { Question }
import ./working/way_back { way_back }

// The question and the open tab are kept in the address, so a conversion can be bookmarked or sent
// to someone.
view Page(
  edit have: Text = "0.15 gal/min/ft^2",
  edit want: Text = "mm/h",
  edit degrees: Sense? = none,
  edit tab: Section = :examples,
) at "/" {
  var example = Example.sprinkler
  var last_wording: Wording? = none
  live question = Question { quantity: @have, target: @want, sense: @degrees }
  live attempt = Attempt(saved.catalog, @question)
  live back = if @attempt.conversion() is some(shown) {
    way_back(saved.catalog, shown)
  } else {
    none
  }

  fn ask(next: Question) {
    (@have, @want, @degrees) = (next.quantity, next.target, next.sense)
  }

  // A choice outlasts an edit to the numbers, even one that can't be read until it's finished.
  fn retype(take next: Question) {
    if next.sense is not none {
      if wording_of(saved.catalog, @question) is some(before) { @last_wording = before }
      if wording_of(saved.catalog, next) is some(after) and @last_wording != after {
        next.sense = none
      }
    }

    ask(next)
  }

  fn show_next_example() {
    @example = Example.all[(Int(@example) + 1) % Example.all.size]
    ask(@example.question())
  }

  <title>"Units That Cancel"</title>
  <main id="top">
    <header>
      <h1>"Units That " <s>"Cancel"</s></h1>
      <p class="muted">"A converter that shows its working."</p>
      <button class="ghost" on.click={show_next_example()}>
        <Icon name={icons.shuffle}/>"Another example"
      </button>
    </header>
    <div class="question">
      <Field
        catalog={saved.catalog}
        id="have"
        label="I have"
        example="55 miles per hour"
        text={@have}
        status={@attempt.quantity}
        on.rewrite={retype(Question { ..@question, quantity: value })}
      />
      <button
        class="icon swap"
        aria-label="Convert back"
        data-tip="Convert the exact answer back"
        disabled={@back is none}
        on.click={if @back is some(back) { ask(back) }}
      >
        <Icon name={icons.arrow_left_right}/>
      </button>
      <Field
        catalog={saved.catalog}
        id="want"
        label="I want"
        example="m/s"
        text={@want}
        status={@attempt.target}
        on.rewrite={retype(Question { ..@question, target: value })}
      />
    </div>
    <Sheet catalog={saved.catalog} question={@question} attempt={@attempt} on.ask={ask(value)}/>
    <Shelf
      section={edit @tab}
      catalog={saved.catalog}
      on.ask={
        ask(value)
        Window.scroll_to("top")
      }
    />
  </main>
  <toasts.ToastList/>
  <tooltips.Tooltips/>
}
