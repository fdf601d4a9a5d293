// The game's mascot, who pats their head and rubs their belly. It's only decoration.
pub view Mascot(is_moving: Bool = false, ...svg) {
  <svg viewBox="0 0 200 200" aria-hidden="true" class.moving={is_moving} ...>
    <ellipse class="shadow" cx="100" cy="192" rx="52" ry="5"/>
    <path class="limb" d="M84 168v20h-10M116 168v20h10"/>
    <ellipse class="belly" cx="100" cy="133" rx="47" ry="43"/>
    <path
      class="swirl"
      d="M100 137a5 5 0 0 1 10 0a10 10 0 0 1-20 0a16 16 0 0 1 32 0a22 22 0 0 1-44 0"
    />
    <circle class="head" cx="100" cy="66" r="35"/>
    <path class="face" d="M82 64q5-7 10 0M108 64q5-7 10 0M88 77q12 12 24 0"/>
    <circle class="cheek" cx="77" cy="75" r="5"/>
    <circle class="cheek" cx="123" cy="75" r="5"/>
    <g class="patting">
      <path class="limb" d="M60 112C14 88 28 22 84 22"/>
      <ellipse class="hand" cx="97" cy="23" rx="17" ry="8"/>
    </g>
    <g class="rubbing">
      <path class="limb" d="M140 112c38 10 32 44-12 34"/>
      <ellipse class="hand" cx="119" cy="143" rx="13" ry="11"/>
    </g>
  </svg>
}
