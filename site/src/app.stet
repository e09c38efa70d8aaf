// Chooses the screen. A link to a hunt keeps its room after the #, so any plain host can serve it.
import router
import site
import widgets/dialog
import widgets/toasts
import widgets/tooltips
import ./state/display
import ./views/finished_screen { FinishedScreen }
import ./views/hunt_screen { HuntScreen }
import ./views/workshop_screen { WorkshopScreen }

const config = site.Config { base: "./" }

view Page() {
  live fragment = router.fragment()

  if @fragment.strip_prefix("hunt=") is some(code) {
    <HuntScreen key={code} code={code}/>
  } else if display.finished is some(puzzle) {
    <FinishedScreen puzzle={puzzle}/>
  } else {
    <WorkshopScreen/>
  }

  <dialog.ConfirmDialog/>
  <toasts.ToastList/>
  <tooltips.Tooltips/>
}
