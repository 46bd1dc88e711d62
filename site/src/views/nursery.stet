// Where a pair is chosen, its larvae are fed, and the young come out.
import icons { Icon }
import ../actions
import ../beetle { Beetle, Larvae, name_of }
import ../game { price_of }
import ../guineas { in_words, loupe_price, take_back_price }
import ../layers { Diet, Record }
import ../loupe { Forecast }
import ../optics
import ../requests { shown_number }
import ../save
import ../session
import ./card { Card, summary }
import ./feed_button { FeedButton }
import ./swatch { Swatch }

pub view Nursery() {
  <section class="nursery" aria-label="Nursery" tabindex="-1">
    if save.current.larvae is some(larvae) {
      <Feeding larvae={larvae}/>
    } else {
      <Pairing young={save.current.young}/>
    }
  </section>
}

view Pairing(young: [Beetle]) {
  live price = price_of(session.parents)

  <header id="pairing">
    <h2>"Nursery"</h2>
    <p role="status">
      match session.pair {
        [mother, father] => "{mother.name()} and {father.name()} are paired."
        [single] => "Choose a mate for {single.name()}."
        else => "Press Pair on two beetles to breed them."
      }
      if @price > 0 {
        <span class="price">
          " Hiring costs {in_words(@price)}, and you have {save.purse.with_commas()}."
        </span>
      }
    </p>
    <button class="primary small" disabled={session.pair.size < 2} on.click={actions.breed()}>
      <Icon name={icons.egg}/>"Lay eggs"
    </button>
  </header>
  if save.current.meal is some(meal) {
    <div class="take-back">
      <button class="small" aria-describedby="meal-price" on.click={actions.take_back(meal)}>
        <Icon name={icons.undo_2}/>"Take back the meal"
      </button>
      <small id="meal-price">
        <span class="price">"Costs {in_words(take_back_price)}. "</span>
        "The whole brood will be larvae again, even those that you kept."
      </small>
    </div>
  }
  if not young.is_empty() {
    <ul class="jewels">
      for beetle in young {
        <Card beetle={beetle}>
          <button
            class="ghost small"
            aria-label="Keep {beetle.name()}"
            on.click={actions.keep(beetle.id)}
          >
            "Keep"
          </button>
        </Card>
      }
    </ul>
    <small>
      "When the next eggs are laid, any of these that aren't kept or paired will fly off."
    </small>
  }
}

view Feeding(larvae: Larvae) {
  var diet = Diet.oak
  live forecasts = save.current.forecast(@diet, session.request)

  action feed(hungry: Larvae) {
    skip if running

    await sleep(1.2s)
    actions.feed(hungry, @diet)
  }

  <header>
    <h2>"Nursery"</h2>
    <p role="status">
      "The larvae of {name_of(larvae.mother)} and {name_of(larvae.father)} are hungry."
    </p>
    if not save.current.has_loupe {
      <button class="small" disabled={feed.running} on.click={actions.buy_loupe(larvae)}>
        <Icon name={icons.search}/>"Buy the loupe for {in_words(loupe_price)}"
      </button>
    }
  </header>
  <ul class="larvae" class.eating={feed.running}>
    for i, record in larvae.records key i {
      <Larva record={record} diet={@diet} forecast={@forecasts?.get(i)}/>
    }
  </ul>
  <small>
    "Under each is what it inherited, and the wavelengths that it will reflect on this diet. "
    "A richer leaf stretches its layers, but not its children's. "
    if save.current.has_loupe {
      "The loupe shows its color {session.request.first.light.phrase()}, and then "
      "{session.request.second.light.phrase()}. A winner meets any open letter."
    } else {
      "The loupe would show its colors on each leaf."
    }
  </small>
  <div class="diets" role="group" aria-label="Diet">
    for choice in Diet.all {
      // The keyboard starts on the leaf that's chosen, where a repeated press changes nothing.
      <button
        autofocus={@diet == choice}
        aria-pressed={@diet == choice}
        disabled={feed.running}
        on.click={@diet = choice}
      >
        "{choice.label} " <small>{stretch(choice)}</small>
        if save.current.forecast(choice, session.request) is some(on_leaf) {
          winners = on_leaf.count(forecast => forecast.is_winner())
          <small class="promise" class.met={winners > 0}>
            " {winners.with_noun("winner", "winners")}"
          </small>
        }
      </button>
    }
    <FeedButton
      is_busy={feed.running}
      on.feed={feed(larvae)}
      on.return_from_toast={Window.focus_match(".diets [aria-pressed=true]", 0)}
    />
  </div>
}

fn stretch(diet: Diet) -> Text {
  if diet.stretch_percent < 0 { "−{-diet.stretch_percent}%" } else { "+{diet.stretch_percent}%" }
}

fn in_numbers(numbers: [Size]) -> Text {
  noun = if numbers.size == 1 { "request" } else { "requests" }
  "{noun} {numbers.map(number => "{shown_number(number)}").join(", ")}"
}

// A larva has no shell yet, and so no color. It's drawn in outline.
view Larva(record: Record, diet: Diet, forecast: Forecast?) {
  live shell = record.grow(diet)

  <li>
    <svg viewBox="0 0 100 44" aria-hidden="true">
      for i, radius in [7, 10, 12, 13, 13, 12, 11, 9] key i {
        <g style.animation-delay="{-110 * (i + record.outer.thickness)}ms">
          <ellipse cx={16 + 10 * i} cy={38 - radius} rx="8" ry={radius}/>
          <circle
            cx={if i == 7 { 89 } else { 14 + 10 * i }}
            cy="29"
            r={if i == 7 { 1.5 } else { 0.5 }}
          />
        </g>
      }
    </svg>
    <small class="record">{summary(record)}</small>
    <span class="peaks">
      "{optics.peak(@shell.outer).to_fixed(0)} · {optics.peak(@shell.inner).to_fixed(0)} nm"
    </span>
    if forecast is some(adult) {
      for i, color in [adult.first, adult.second] key i {
        <span class="forecast"><Swatch color={color}/>{color.hue().name}</span>
      }
      if adult.is_winner() {
        <strong class="winner">
          <Icon name={icons.check}/>"Winner " <small>"for {in_numbers(adult.meets)}"</small>
        </strong>
      }
    }
  </li>
}
