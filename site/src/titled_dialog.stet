// A dialog with a heading and a Close button.
import icons { Icon }
import widgets/dialog { Dialog }

pub view TitledDialog(title: Str, on.close, children: view(), ...Dialog) {
  <Dialog aria-label={title} on.close={on.close()} ...>
    <header>
      <h2>{title}</h2>
      <button class="ghost icon" aria-label="Close" on.click={on.close()}>
        <Icon name={icons.x}/>
      </button>
    </header>
    children()
  </Dialog>
}
