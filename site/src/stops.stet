// This file isn't the server's, so its export runs in the browser.
import calls

// Stops a press, and says why. It's a mutation because the page drops the second half of a double
// click or tap only after one of those. After a plain failure, that half would be the second press.
export mutation stop_press() {
  fail calls.invalid(
    "That wasn't saved, because this has changed since you opened it. Please check it and try again."
  )
}
