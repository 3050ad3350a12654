// One comparison: its reactions, and a ladder of the methods with what each would cost.
import icons { Icon }
import locale
import ../rules/changes
import ../rules/edits
import ../rules/equation
import ../rules/ladder { Rung }
import ../rules/lab { Calculation, Comparison, Standing, Term }
import ../state
import ./change_bar { ShiftBadge }
import ./parts { PriceTag, RowButtons, UncertainMark, price_text }

pub view ComparisonCard(comparison: Comparison, on.open) {
  index = state.lab.comparisons.find_where(it => it.id == comparison.id) else return
  standing = state.plan.standings[index]
  is_broken = ladder.is_pin_broken(state.lab, comparison, standing)

  <article class="comparison" class.dropped={standing == :dropped} class.broken={is_broken}>
    <div class="subject">
      <header>
        <h3>{comparison.name}</h3>
        if standing == :dropped {
          <span class="badge danger">"Dropped"</span>
        } else if changes.change_of(state.lab, comparison, standing) is some(change) {
          <ShiftBadge change={change}/>
        }
        if is_broken {
          <span class="badge danger">"Pin not met"</span>
        } else if comparison.pin is not none {
          <span class="badge primary">"Pinned"</span>
        }
        <RowButtons name={comparison.name} on.open={on.open()} on.delete={delete(comparison)}/>
      </header>
      for i, reaction in comparison.reactions key i {
        <p class="reaction">
          <Side terms={reaction.reactants} standing={standing}/>
          <span class="sign">" → "</span>
          <Side terms={reaction.products} standing={standing}/>
          if not equation.is_balanced(state.lab, reaction) {
            " "
            <span class="badge warning">"Doesn't balance"</span>
          }
        </p>
      }
    </div>
    <div class="choice">
      <div class="ladder">
        for rung in ladder.rungs(state.lab, state.plan, comparison) key rung.method.id {
          <RungButton rung={rung} comparison={comparison} standing={standing}/>
        }
      </div>
      // The ladder shows that a method can't be run, so that's only spelled out when it does harm.
      if ladder.shortfall(state.lab, state.plan, index) is some(shortfall)
          and (shortfall.extra is :hours(_, _) or is_broken or standing == :dropped) {
        <Reason shortfall={shortfall}/>
      }
    </div>
  </article>
}

fn delete(comparison: Comparison) {
  id = comparison.id
  state.delete(comparison.name, lab => lab.comparisons.retain(it => it.id != id))
}

view Side(terms: [Term], standing: Standing) {
  for i, term in terms key i {
    if i > 0 { <span class="sign">" + "</span> }
    <Species term={term} standing={standing}/>
  }
}

view Species(term: Term, standing: Standing) {
  molecule = state.lab.molecule(term.molecule)
  calculation: Calculation? = match standing {
    :planned(method) => Calculation { molecule: molecule.id, method }
    :dropped => none
  }

  is_done = calculation is some(it) and state.lab.has_result(it)
  is_running = calculation is some(it) and state.lab.is_running(it)
  users = calculation.map(
    it => ladder.users(state.lab, state.plan, it).map(user => "“{user.name}”")
  ) else []
  note = if is_done {
    ". Done"
  } else if is_running {
    ". Running"
  } else if users.size > 1 {
    ". One job for {locale.list(users)}"
  } else {
    ""
  }

  <span
    class="species"
    class.done={is_done}
    class.running={is_running}
    class.shared={not is_done and not is_running and users.size > 1}
    data-tip="{molecule.formula.typeset()}, {molecule.formula.electrons} electrons{note}"
  >
    if is_done {
      <Icon name={icons.check}/>
    } else if is_running {
      <Icon name={icons.hourglass}/>
    } else if users.size > 1 {
      <Icon name={icons.link}/>
    }
    if term.count > 1 { "{term.count} " }
    {molecule.name}
  </span>
}

view RungButton(rung: Rung, comparison: Comparison, standing: Standing) {
  live is_pinned = comparison.pin == rung.method.id
  live is_chosen = standing == :planned(rung.method.id)

  fn toggle_pin() {
    pin = if @is_pinned { none } else { some(rung.method.id) }
    id = comparison.id
    state.attempt(lab => edits.set_pin(edit lab, id, pin))
  }

  <button
    class="plain rung"
    class.chosen={@is_chosen}
    class.blocked={rung.price is :untimed | :too_slow(_)}
    aria-label="Pin {comparison.name} at {rung.method.name}"
    aria-description={spoken(rung, @is_chosen)}
    aria-pressed={@is_pinned}
    disabled={rung.is_too_low and not @is_pinned}
    on.click={toggle_pin()}
  >
    <Icon name={icons.pin}/>
    <span class="method-name">{rung.method.name}</span>
    if rung.is_too_low {
      <span class="price">"Too rough"</span>
    } else {
      <PriceTag price={rung.price}/>
    }
  </button>
}

// A screen reader takes the button's label in place of what's in it, so it's told the rest here.
fn spoken(rung: Rung, is_chosen: Bool) -> Text {
  uncertain = if rung.price.is_uncertain() { ", uncertain" } else { "" }
  "{price_text(rung.price)}{uncertain}{if is_chosen { ", in the plan" } else { "" }}"
}

view Reason(shortfall: ladder.Shortfall) {
  name = shortfall.method.name

  <p class="reason">
    match shortfall.extra {
      :untimed => "{name} needs a timing before it can be planned."
      :too_slow(is_uncertain) => {
        "By {name}, a job wouldn't finish in time, even on the most cores."
        <UncertainMark is_uncertain={is_uncertain}/>
      }
      else => {
        "{name} would need "
        <PriceTag price={shortfall.extra}/>
        " more in the allowance."
      }
    }
  </p>
}
