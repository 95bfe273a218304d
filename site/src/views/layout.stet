// The frame around every screen.
import icons { Icon }
import router
import widgets/dialog
import widgets/toasts
import widgets/tooltips
import ../state/work
import ./chime { ChimeSwitch }
import ./commands
import ./up_next { UpNext }

pub view Layout(children: view()) {
  live screen: Text = router.segments().first() else ""

  <div class="shell" on.keydown={commands.press(event)}>
    <header>
      <a class="brand" href="/"><img src="/icon.svg" alt=""/>"Several Chats at Once"</a>
      <nav>
        <a href="/" aria-current={if @screen == "" { "page" }}>
          <Icon name={icons.messages_square}/>"Desk"
        </a>
        <a href="/procedures" aria-current={if @screen == "procedures" { "page" }}>
          <Icon name={icons.list_checks}/>"Procedures"
        </a>
        <a href="/shift" aria-current={if @screen == "shift" { "page" }}>
          <Icon name={icons.chart_no_axes_column}/>"Shift"
        </a>
      </nav>
      <div class="row">
        <ChimeSwitch/>
        <button
          class="ghost icon wide-only"
          aria-label="Shortcuts"
          data-tip="Shortcuts"
          data-tip-keys="?"
          on.click={commands.show_help()}
        >
          <Icon name={icons.keyboard}/>
        </button>
      </div>
    </header>
    <main>
      if not work.desk.chats.is_empty() { <UpNext/> }
      if work.is_unreadable {
        <p class="alert warning" role="alert">
          "The chats that this browser had saved couldn't be read."
        </p>
      }
      <div class="screen">children()</div>
    </main>
    <commands.CommandPanels/>
    <toasts.ToastList/>
    <tooltips.Tooltips/>
    <dialog.ConfirmDialog/>
  </div>
}
