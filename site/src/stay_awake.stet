import browser
import tab

// Keeps the screen on for as long as it's drawn, since a phone can't be unlocked with gloves on.
pub view StayAwake() {
  task hold_the_lock {
    run while tab.visible

    // A browser may have no such lock, or refuse it on a low battery. The screen then dims as
    // usual.
    if not navigator.supports("wakeLock") { return }
    lock = await navigator.wake_lock.request() catch _ { return }
    on_exit(() => release(lock))
    await sleep(24h)
  }
}

action release(lock: WakeLockSentinel) {
  overlap if running

  await lock.release()
}
