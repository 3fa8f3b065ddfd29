import widgets/dialog
import widgets/toasts
import widgets/tooltips
import ./game
import ./keys
import ./views/advice_card { AdviceCard }
import ./views/apiary_dialog { ApiaryDialog }
import ./views/colony_card { ColonyCard }
import ./views/glass_card { GlassCard }
import ./views/help_dialog { HelpDialog }
import ./views/queen_card { QueenCard }
import ./views/stage { Stage }
import ./views/tool_bar { ToolBar }
import ./views/top_bar { TopBar }
import ./views/verdict_dialog { VerdictDialog }

view Page() {
  <main class="dark" on.keydown={keys.press(event)}>
    <TopBar/>
    <Stage/>
    <ToolBar/>
    <aside>
      <AdviceCard/>
      <QueenCard/>
      <GlassCard/>
      <ColonyCard/>
    </aside>
    if game.overlay == :apiary { <ApiaryDialog/> }
    if game.overlay == :verdict { <VerdictDialog/> }
    if game.overlay == :help { <HelpDialog/> }
    <dialog.ConfirmDialog/>
    <toasts.ToastList/>
    <tooltips.Tooltips/>
  </main>
}
