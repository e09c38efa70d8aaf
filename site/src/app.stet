import widgets/toasts
import ./views/workshop_screen { WorkshopScreen }

view Page() {
  <WorkshopScreen/>
  <toasts.ToastList/>
}
