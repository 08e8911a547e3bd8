// Guards work that's only on the screen.
import router

// While `is_unsaved`, the browser asks before the page is closed or reloaded.
pub view AskBeforeLeaving(is_unsaved: Bool) {
  task ask {
    run while is_unsaved

    await router.ask_before_leaving("Leave without saving?")
  }
}
