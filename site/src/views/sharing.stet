// The dialogs that give out a town's link, and that check the town which a link has brought.
import icons { Icon }
import widgets/dialog
import ../rules/design { Design }
import ../state/links
import ./headway { HeadwayBar }

pub view ShareButton(design: Design, ...button) {
  var is_open = false

  <button on.click={@is_open = true} ...><Icon name={icons.send}/>"Share"</button>
  if @is_open {
    // Another tab may decorate the town while this is open.
    link = links.link_to(design)
    <ShareDialog key={link} name={design.name} link={link} on.close={@is_open = false}/>
  }
}

view ShareDialog(name: Text, link: Text, on.close) {
  var notice = ""

  action copy_link() {
    skip if running

    is_copied = await Clipboard.write(link)
    @notice = if is_copied {
      "Copied."
    } else {
      "This browser wouldn't copy it. Select the link, and copy that."
    }
  }

  <dialog.Dialog class="letter" aria-label="Share a town" on.close={on.close()}>
    <h2>"Share " <i>{name}</i></h2>
    <p>
      "The link holds the town's name, its squares and its fuel. It gives away no plan or solution."
    </p>
    <textarea aria-label="Link" readonly value={link}></textarea>
    <footer>
      <p role="status">{@notice}</p>
      <button on.click={on.close()}>"Close"</button>
      <button class="primary" autofocus on.click={copy_link()}>
        <Icon name={icons.link}/>"Copy link"
      </button>
    </footer>
  </dialog.Dialog>
}

pub view ArrivalDialog() {
  arrival = links.arrival else return

  <dialog.AlertDialog
    class="letter"
    aria-label="A town has arrived"
    on.close={links.stop_checking()}
  >
    <h2>"Checking " <i>{arrival.name}</i></h2>
    <p>"This town came by a link. It will open once its par has been found."</p>
    <HeadwayBar headway={arrival.headway}/>
    <footer><button on.click={links.stop_checking()}>"Stop"</button></footer>
  </dialog.AlertDialog>
}
