import ./play
import ./views/bench_view { BenchView }
import ./views/chart_view { ChartView }
import ./views/cup_view { CupView }
import ./views/ending { Ending }
import ./views/sums_view { SumsView }
import ./words

view Page() {
  <div class="dark page">
    <header>
      <h1>"Dice Under the Cup"</h1>
    </header>
    <main key={play.id.code()}>
      <div class="table">
        <CupView/>
        <section id="board" class="panel board" aria-label="The chart">
          <div class="maker">
            <p class="eyebrow">"The dice maker"</p>
            <p class="speech" role="status">
              {words.speech(play.reply, play.game, play.puzzle.greeting)}
            </p>
          </div>
          <ChartView/>
        </section>
      </div>
      <div class="workshop">
        if play.game.is_won() { <Ending/> } else { <BenchView/> }
        <SumsView/>
      </div>
    </main>
  </div>
}
