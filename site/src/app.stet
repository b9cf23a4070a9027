// Platelet Lifelines: a year of blood units, and the swaps that could have saved the wasted ones.
import widgets/tooltips
import ./calendar { Month }
import ./focus
import ./lifelines { Legend, Lifelines }

view Page() {
  <main>
    <header class="masthead">
      <h1>"Platelet Lifelines"</h1>
    </header>
    <div class="months">
      for month in Month.all {
        <button aria-label={month.label} on.click={focus.show(month.period())}>
          {month.short}
        </button>
      }
    </div>
    <section class="panel chart" aria-label="Lifelines">
      <h2>{focus.period.label()}</h2>
      <div class="plot"><Lifelines/></div>
      <Legend/>
    </section>
    <tooltips.Tooltips/>
  </main>
}
