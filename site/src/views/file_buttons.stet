// The buttons that save the plan to a file, and open one.
import icons { Icon }
import ../desk
import ../rules/plan_file
import ./controls { OpenFileButton }

pub view FileButtons() {
  // This may be the only copy that she keeps, so it mustn't come from a tab that's out of date.
  fn download() {
    if not desk.check_up_to_date() { return }
    text = plan_file.write(desk.plan)
    Files.download(Files.from_bytes(plan_file.name, "application/json", text))
  }

  <div class="file-buttons">
    <button class="ghost" on.click={download()}>
      <Icon name={icons.download}/>"Save to a file"
    </button>
    <OpenFileButton class="ghost"><Icon name={icons.folder_open}/>"Open a file…"</OpenFileButton>
  </div>
}
