import widgets/dialog
import widgets/shortcuts
import widgets/toasts
import ./keys
import ./views/caption { Caption }
import ./views/chain { ChainCard }
import ./views/controls { Controls }
import ./views/print { PrintCard }
import ./views/stage { Stage }

view Page() {
  <main class="light" on.keydown={keys.press(event)}>
    <div class="island">
      <header class="masthead">
        <h1>"Where We Were Standing"</h1>
        <p>
          "Funafuti, Tuvalu. The pitch is the runway, and after every plane this imagined match is put back from memory."
        </p>
      </header>
      <Stage/>
      <Caption/>
      <Controls/>
    </div>
    <aside>
      <PrintCard/>
      <ChainCard/>
      <shortcuts.Sheet commands={keys.commands}/>
    </aside>
    <dialog.ConfirmDialog/>
    <toasts.ToastList/>
  </main>
}
