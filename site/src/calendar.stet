// The days' cakes, a month at a time.
import icons { Icon }
import time { YearMonth }
import ./autosave
import ./cakes { Cake, CakeDay, first_day }
import ./cherries { Cherry }
import ./game
import ./prizes { Cherries }
import ./today

const weekdays: List<Text> = ["Su", "Mo", "Tu", "We", "Th", "Fr", "Sa"]

// `last_day` is the latest that can be opened.
pub view Calendar(last_day: CakeDay, on.pick: Cake) {
  var turned_to: YearMonth? = none
  live month = @turned_to else (today.day else first_day).year_month()
  live has_previous = first_day.year_month().months_until(@month) > 0
  live has_next = @month.months_until(last_day.year_month()) > 0

  // The arrows are never `disabled`, which would take the keyboard's focus away from them.
  <section class="calendar" aria-label="Calendar">
    <header>
      <button
        class="ghost icon"
        aria-label="Previous month"
        aria-disabled={not @has_previous}
        data-allow-double-press=""
        on.click={if @has_previous { @turned_to = @month.plus_months(-1) }}
      >
        <Icon name={icons.chevron_left}/>
      </button>
      <h3 aria-live="polite">"{time.month_names[@month.month - 1]} {@month.year}"</h3>
      <button
        class="ghost icon"
        aria-label="Next month"
        aria-disabled={not @has_next}
        data-allow-double-press=""
        on.click={if @has_next { @turned_to = @month.plus_months(1) }}
      >
        <Icon name={icons.chevron_right}/>
      </button>
    </header>
    <div class="days">
      for weekday in weekdays {
        <small aria-hidden="true">{weekday}</small>
      }
      for date in @month.first_day().through(@month.last_day()) key date.day_number() {
        <Day day={date} on.pick={on.pick(:daily(date))}/>
      }
    </div>
    <p class="legend" aria-hidden="true">
      <span><Icon name={icons.ellipsis}/>"Begun"</span>
      <span><span class="cherry won"><Icon name={icons.cherry}/></span>"Finished"</span>
      <span class="counted"><Icon name={icons.flame}/>"Counted toward a streak"</span>
    </p>
  </section>
}

view Day(day: CakeDay, on.pick) {
  live cake = Cake.daily(day)
  live best = autosave.saves.bests.get(@cake.name())
  live is_begun = autosave.saves.has_begun(@cake)
  live has_counted = autosave.counted.has(day)
  live status = if @best is some(best) {
    ", finished with {best.cherries} of {Cherry.all.size} cherries"
  } else if @is_begun {
    ", begun"
  } else {
    ""
  }

  <button
    id="day-{@cake.name()}"
    class="day plain"
    class.counted={@has_counted}
    class.on-table={@cake == game.party.cake}
    style.grid-column={day.weekday() % 7 + 1}
    aria-label="{@cake.title()}{@status}{if @has_counted { ", counted toward a streak" } else { "" }}"
    aria-current={if day == today.date { some("date") } else { none }}
    disabled={not autosave.saves.can_open(day, today.date)}
    on.click={on.pick()}
  >
    <b>
      if @has_counted { <Icon name={icons.flame}/> } "{day.day}"
    </b>
    if @best is some(best) {
      <Cherries won={best.cherries}/>
    } else if @is_begun {
      <Icon name={icons.ellipsis}/>
    }
  </button>
}
