// The released patches.
import ../../src/patches
import ./layout { Layout }

view Home() at "/" in Layout {
  live released = await Server.patches.list()

  <main class="flow">
    if @released.is_empty() { <p class="empty">"No patch has been released yet."</p> }
    <ul class="list">
      for patch in @released { <li>"Patch {patch.number}: {patch.title}"</li> }
    </ul>
  </main>
}
