import widgets/toasts
import widgets/tooltips
import ./state/workshop
import ./views/finished_screen { FinishedScreen }
import ./views/workshop_screen { WorkshopScreen }

view Page() {
  if workshop.finished is some(puzzle) {
    <FinishedScreen puzzle={puzzle}/>
  } else {
    <WorkshopScreen/>
  }
  <toasts.ToastList/>
  <tooltips.Tooltips/>
}
