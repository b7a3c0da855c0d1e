// The top of each panel beside a job's map.
import icons { Icon }
import router

// `children` is a badge for the status.
pub view PanelHeader(job: Str, title: Str, subtitle: Str, children: view()) {
  <header class="panel-header">
    <hgroup><h2>{title}</h2><p>{subtitle}</p></hgroup>
    children()
    <button class="ghost icon" aria-label="Close" on.click={router.step("/jobs/{job}")}>
      <Icon name={icons.x}/>
    </button>
  </header>
}
