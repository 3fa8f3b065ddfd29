import widgets/dialog
import widgets/toasts
import widgets/tooltips
import ./camera { Camera }
import ./game
import ./hand
import ./keys
import ./luck { Luck, RandomLuck }
import ./paint/scene
import ./rules/apiary
import ./rules/colony { Colony }
import ./rules/fetching
import ./rules/introduction { Introduction }
import ./rules/life
import ./trophies
import ./views/advice_card { AdviceCard }
import ./views/apiary_dialog { ApiaryDialog }
import ./views/colony_card { ColonyCard }
import ./views/glass_card { GlassCard }
import ./views/help_dialog { HelpDialog }
import ./views/queen_card { QueenCard }
import ./views/stage { Stage }
import ./views/summary_dialog { SummaryDialog }
import ./views/tool_bar { ToolBar }
import ./views/top_bar { TopBar }
import ./views/verdict_dialog { VerdictDialog }

with Luck = RandomLuck {}

// The cage can't be shut again, so nothing opens it without asking.
claim before Colony.release_queen(_) { dialog.confirm("Open the cage?") returned true }

// A game that's under way is replaced only after the keeper has said yes to leaving it.
claim before game.open(_, _) {
  game.is_under_way returned false or dialog.confirm("Leave this hive?") returned true
}

claim never uses Introduction.new except [game.open, game.current]

// A jar is saved only as a living hive's summer ends.
claim before trophies.award_jar(_, _, jar) { Introduction.final_jar returned some(jar) }

// Workers learn and the queen lays only in a tick, and the late queen's eggs come only with a hive.
claim never uses Colony.wear except [life.tick]
claim never uses Colony.lay_egg except [life.tick]
claim never uses Colony.inherit_egg except [apiary.open_hive]

// Nectar changes hands only there, so what's claimed of it covers every drop.
claim never uses Colony.take_drop except [fetching.fetch]
claim never uses Colony.deliver_drop except [fetching.fetch]

// A move is made only as a press ends, whether that's a click, a drag or an Enter.
claim never uses Introduction.make except [hand.release_at]

// The canvas is measured in one place, so the picture, the pointer and the keys share a camera.
claim never uses Camera.new except [scene.camera_of]

view Page() {
  <main class="dark" on.keydown={keys.press(event)}>
    <TopBar/>
    <Stage/>
    <ToolBar/>
    <aside>
      <AdviceCard/>
      <QueenCard/>
      <GlassCard/>
      <ColonyCard/>
    </aside>
    if game.overlay == :apiary { <ApiaryDialog/> }
    if game.overlay == :verdict { <VerdictDialog/> }
    if game.overlay == :summary { <SummaryDialog/> }
    if game.overlay == :help { <HelpDialog/> }
    <dialog.ConfirmDialog/>
    <toasts.ToastList/>
    <tooltips.Tooltips/>
  </main>
}
