import icons { Icon }
import widgets/dialog
import ./address
import ./board
import ./carving
import ./play
import ./saved
import ./views/bench_view { BenchView }
import ./views/chart_view { ChartView }
import ./views/cup_view { CupView }
import ./views/ending { Ending }
import ./views/help { Help }
import ./views/shelf_view { ShelfView }
import ./views/sums_view { SumsView }
import ./words

// No game is erased until the player has said yes.
claim before saved.start_over(_, _) { dialog.confirm returned true }

// Nor is any given up.
claim before saved.lift(_, _) { dialog.confirm returned true }

// Only saved.stet writes to the browser's storage.
claim never uses Storage.set except [
  saved.ask,
  saved.guess,
  saved.ask_for_hint,
  saved.lift,
  saved.keep_bench,
  saved.start_over,
]

view Page() {
  var shows_shelf = false
  var shows_help = false

  <div class="dark page">
    <header>
      <h1>"Dice Under the Cup"</h1>
      <button type="button" class="ghost" aria-label="How to play" on.click={@shows_help = true}>
        <Icon name={icons.book_open}/><span class="wide-only">"How to play"</span>
      </button>
      <button type="button" class="ghost" on.click={@shows_shelf = true}>
        <Icon name={icons.layout_grid}/>"All cups"
      </button>
    </header>
    if address.shows_notice { <BrokenLinkNotice/> }
    <main key={address.id.code()}>
      <div class="table">
        <CupView/>
        <section id="board" class="panel board" aria-label="The chart">
          <div class="maker">
            <p class="eyebrow">"The dice maker"</p>
            <p class="speech" role="status">
              {words.speech(board.said, play.puzzle, carving.trial)}
            </p>
          </div>
          <ChartView/>
        </section>
      </div>
      <div class="workshop">
        // The key folds the cards again if a tab wakes to find a later game's ending.
        if play.game.is_over() { <Ending key={play.game_key}/> } else { <BenchView/> }
        <SumsView/>
      </div>
    </main>
    if @shows_shelf {
      <Sheet title="The dice maker's shelf" on.close={@shows_shelf = false}>
        <ShelfView
          on.choose={
            @shows_shelf = false
            address.open(value)
          }
        />
      </Sheet>
    }
    if @shows_help {
      <Sheet title="How to play" on.close={@shows_help = false}><Help/></Sheet>
    }
    <dialog.ConfirmDialog/>
  </div>
}

view BrokenLinkNotice() {
  <div class="alert warning notice">
    <p role="alert">"That link names no cup, so these may not be the dice you were sent."</p>
    <button
      type="button"
      class="ghost icon"
      aria-label="Dismiss"
      on.click={address.dismiss_notice()}
    >
      <Icon name={icons.x}/>
    </button>
  </div>
}

view Sheet(title: Str, children: view(), on.close) {
  <dialog.Dialog class="parlor" aria-label={title} on.close={on.close()}>
    <div class="sheet-title">
      <h2>{title}</h2>
      <button type="button" class="ghost icon" aria-label="Close" on.click={on.close()}>
        <Icon name={icons.x}/>
      </button>
    </div>
    children()
  </dialog.Dialog>
}
