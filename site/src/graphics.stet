// When a browser resets its graphics, it gives each canvas back blank.
import browser

// How often that has happened to any canvas. One that isn't painted every frame has to follow this.
pub var resets = 0

// The event doesn't bubble, so it's caught on its way down.
task count_resets {
  document.on_contextrestored(_ => @resets += 1, capture: true)
}
