// What the plant's tadpoles, dry marks and dark disks mean.

pub view Legend() {
  <dl class="legend">
    <dt>
      <span class="tag wet">
        <svg viewBox="106 50 42 18" aria-hidden="true"><Tadpole/></svg>"2"
      </span>
    </dt>
    <dd>"This tadpole needs water just 2 deep."</dd>
    <dt><span class="tag dry">"dry"</span></dt>
    <dd>"Rain has to drain away from here."</dd>
    <dt><span class="disk">"4"</span></dt>
    <dd>"This leaf is 4 high, and rooted in place."</dd>
  </dl>
}

// It's drawn where the help's diagram has its pool.
pub view Tadpole() {
  <path fill="#1a2230" d="M 132 59 q -8 -6 -13 -1 t -11 0 q 7 7 12 3 t 12 2 a 7 5.5 0 1 0 0 -4"/>
}
