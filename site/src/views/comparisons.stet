// The plan, as a list of the comparisons in order of importance.
import icons { Icon }
import extra/sortable { Sortable }
import ../rules/lab { Comparison, ComparisonId, Strategy }
import ../state
import ./comparison_card { ComparisonCard }
import ./comparison_form { ComparisonForm }
import ./parts { Editing, UncertainMark }

table strategy_label(strategy: Strategy) -> Str {
  :evenly    => "Evenly"
  :top_first => "Top first"
}

table strategy_tip(strategy: Strategy) -> Str {
  :evenly    => "Each comparison goes up a method before any goes up two"
  :top_first => "Each comparison gets the best that it can before the next goes up"
}

pub view Comparisons() {
  var editing: Editing<Comparison>? = none

  <section class="panel">
    <header>
      <hgroup>
        <h2>"Comparisons"</h2>
        <p>
          "Each gets one method for all its molecules. Click a method to pin it, and drag the important ones to the top."
        </p>
      </hgroup>
      <StrategyChoice/>
      <button on.click={@editing = Editing { existing: none }}>
        <Icon name={icons.plus}/>"Add comparison"
      </button>
    </header>
    if not state.plan.is_exact {
      <p class="alert warning">
        "There are too many combinations to try them all. This plan fits, but a better one may exist."
      </p>
    }
    if state.lab.comparisons.is_empty() {
      <p class="empty">
        "Add the reactions that you want to compare, and they'll be planned here."
      </p>
    }
    <Sortable
      class="cards"
      items={state.lab.comparisons}
      id={comparison => comparison.id}
      name={comparison => comparison.name}
      label="Comparisons, most important first"
      by_handle_only={true}
      on.move={reorder(value)}
    >
      view row(comparison) {
        <ComparisonCard
          comparison={comparison}
          on.open={@editing = Editing { existing: comparison }}
        />
      }
    </Sortable>
    if not state.lab.comparisons.is_empty() { <Legend/> }
  </section>
  if @editing is some(it) {
    <ComparisonForm key={it.existing?.id} existing={it.existing} on.close={@editing = none}/>
  }
}

fn reorder(move: sortable.Move<ComparisonId>) {
  state.change(lab => move.apply(edit lab.comparisons, comparison => comparison.id))
}

view StrategyChoice() {
  <div class="row">
    <span class="muted" id="strategy">"Spend spare hours"</span>
    <div class="segmented" role="group" aria-labelledby="strategy">
      for strategy in Strategy.all {
        <button
          aria-pressed={state.lab.strategy == strategy}
          data-tip={strategy_tip(strategy)}
          on.click={state.change(lab => lab.strategy = strategy)}
        >
          {strategy_label(strategy)}
        </button>
      }
    </div>
  </div>
}

view Legend() {
  <div class="footnote legend">
    <span>"A method's hours are what that comparison has left to submit, counted by itself."</span>
    <span>"What it would need in addition assumes that the others stay as they are."</span>
    <span><Icon name={icons.link}/>"Shared, and charged once"</span>
    <span><Icon name={icons.hourglass}/>"Running"</span>
    <span><Icon name={icons.check}/>"Done"</span>
    <span>
      <UncertainMark is_uncertain={true}/>
      "Uncertain: larger than any molecule timed by that method, or raised by a failed job"
    </span>
  </div>
}
