// What the figures rest on, for someone who has to explain or defend them.

pub view Method() {
  <section class="panel">
    <h2>"How it's worked out"</h2>
    <div class="points">
      <Point title="The house">
        "It's one store of heat at one temperature, which leaks in proportion to the gap with "
        "outdoors. Sun, wind, people and appliances are left out. The weather changes evenly between "
        "the three temperatures that you give."
      </Point>
      <Point title="The heaters">
        "Each minute has exactly one mode. The pump goes first and gives just what's needed, up to "
        "its limit. Its output and COP follow a straight line through its two ratings, which should "
        "include defrosting, and are never better beyond them."
      </Point>
      <Point title="A fair comparison">
        "Every plan runs from bedtime until three hours after wake-up. Two are compared only if both "
        "begin and end at exactly the wake-up temperature, so borrowed warmth is never a saving."
      </Point>
      <Point title="The recommendation">
        "For each night setting, start times are tried minute by minute to find the latest that's "
        "warm at wake-up. The one that uses least electricity wins, and a tie goes to the warmer "
        "setting. A late plan is never recommended."
      </Point>
    </div>
  </section>
}

view Point(title: Str, children: view()) {
  <div><h3>{title}</h3><p class="muted">children()</p></div>
}
