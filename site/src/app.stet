import widgets/toasts
import widgets/tooltips
import ./views/stage { Stage }
import ./views/tool_bar { ToolBar }
import ./views/top_bar { TopBar }

view Page() {
  <main class="dark">
    <TopBar/>
    <Stage/>
    <ToolBar/>
    <toasts.ToastList/>
    <tooltips.Tooltips/>
  </main>
}
