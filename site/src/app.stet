import widgets/dialog
import widgets/shortcuts
import widgets/toasts
import ./dry_ink
import ./keys
import ./views/caption { Caption }
import ./views/chain { ChainCard }
import ./views/controls { Controls }
import ./views/print { PrintCard }
import ./views/stage { Stage }

// The print is only erased once someone has agreed to it.
claim before dry_ink.erase() { dialog.confirm returned true }

view Page() {
  <main class="light" on.keydown={keys.press(event)}>
    <div class="island">
      <header class="masthead">
        <h1>"Where We Were Standing"</h1>
        <p>
          "Funafuti, Tuvalu. The pitch is the runway, and after every plane this imagined match is put back from memory."
        </p>
      </header>
      <Stage/>
      <Caption/>
      <Controls/>
    </div>
    <aside>
      <PrintCard/>
      <ChainCard/>
      <shortcuts.Sheet commands={keys.commands}/>
    </aside>
    <dialog.ConfirmDialog/>
    <toasts.ToastList/>
  </main>
}
