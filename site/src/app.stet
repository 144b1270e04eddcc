import widgets/dialog
import widgets/tabs
import widgets/toasts
import widgets/tooltips
import ./state/commands
import ./state/desk
import ./state/saving
import ./drawing/masonry { Textures }
import ./drawing/stage { Stage }
import ./examples/examples { is_example }
import ./panels/about { About }
import ./panels/belfry { Belfry }
import ./panels/comparison { Comparison }
import ./panels/designs { DesignTabs }
import ./panels/inspector { Inspector }
import ./panels/joint_table { JointTable }
import ./panels/keys { KeysButton }
import ./panels/studies { StudyButtons }
import ./panels/toolbox { Toolbox }
import ./panels/verdict { Verdict }
import ./panels/weather { Weather }

// No study is replaced unless it was just an example, or someone has agreed.
claim before desk.open_study(_) { is_example returned true or dialog.confirm returned true }

view Page() {
  <div class="page" on.keydown={commands.hear(event)}>
    <Textures/>
    <header class="masthead">
      <hgroup>
        <h1>"Leaning Tower Joints"</h1>
        <p>"Paint a tower in section, and see where its weight passes through each course."</p>
      </hgroup>
      <div class="row"><StudyButtons/><KeysButton/></div>
    </header>
    <main>
      if saving.is_unreadable {
        <p class="alert warning" role="alert">
          "The study that this browser had saved couldn't be read, so this is an example."
        </p>
      }
      <div class="workbench" id="workbench">
        <Toolbox/>
        <div class="board">
          <DesignTabs/>
          <tabs.Panel id="designs"><Stage/></tabs.Panel>
        </div>
        <div class="readout">
          <Verdict/>
          <Weather/>
          <Belfry/>
          if desk.assessed.findings is some(findings) { <Inspector findings={findings}/> }
        </div>
      </div>
      <Comparison/>
      <JointTable/>
      <About/>
    </main>
    <dialog.ConfirmDialog/>
    <toasts.ToastList/>
    <tooltips.Tooltips/>
  </div>
}
