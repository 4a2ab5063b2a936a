// Draws the dialog that's open.
import router
import ../desk
import ./why { Why }

pub view Dialogs() {
  task close_on_leaving {
    restart on router.url
    desk.close()
  }

  if desk.paper is some(paper) {
    match paper {
      :why(cell) => <Why cell={cell}/>
    }
  }
}
