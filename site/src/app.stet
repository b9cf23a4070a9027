// Platelet Lifelines: a year of blood units, and the swaps that could have saved the wasted ones.
import widgets/shortcuts { Command }
import widgets/toasts
import widgets/tooltips
import ./accounts { PeriodHeading, StockBalance, WasteSplit }
import ./choices
import ./focus
import ./levels_panel { LevelsPanel }
import ./lifelines { Legend, Lifelines }
import ./masthead { Masthead }
import ./setup_panel { SetupPanel }
import ./shelf { Shelf }
import ./trace_panel { TracePanel }
import ./transcript { Transcript }
import ./waste_list { WasteList }
import ./year_strip { YearStrip }

type Shortcut = undo | redo | deselect

const commands = [
  Command { id: Shortcut.undo, label: "Undo", keys: "mod+z" },
  Command { id: Shortcut.redo, label: "Redo", keys: "mod+shift+z" },
  Command { id: Shortcut.deselect, label: "Clear the selection", keys: "escape" },
]

fn run(shortcut: Shortcut) {
  match shortcut {
    :undo => choices.undo_last()
    :redo => choices.redo_last()
    :deselect => focus.select(none)
  }
}

view Page() {
  var keys = shortcuts.Listener()

  <main on.keydown={if @keys.press(event, commands) is some(shortcut) { run(shortcut) }}>
    <Masthead/>
    <YearStrip/>
    <div class="stage">
      <section class="panel chart" aria-labelledby="period">
        <header>
          <PeriodHeading/>
          <WasteSplit/>
        </header>
        <Lifelines/>
        <Shelf/>
        <footer>
          <Legend/>
          <StockBalance/>
        </footer>
      </section>
      <TracePanel/>
    </div>
    <div class="workbench">
      <SetupPanel/>
      <WasteList/>
    </div>
    <LevelsPanel/>
    <Transcript/>
    <footer class="fine-print">
      "Every unit and order here is made up, and the tables are simplified. None of this is clinical guidance."
    </footer>
    <tooltips.Tooltips/>
    <toasts.ToastList/>
  </main>
}
