import widgets/toasts
import widgets/tooltips
import ./views/workshop_screen { WorkshopScreen }

view Page() {
  <WorkshopScreen/>
  <toasts.ToastList/>
  <tooltips.Tooltips/>
}
