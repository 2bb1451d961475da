// An acorn woodpecker, in cut tiles. It's drawn facing right, with the tip of its beak at the
// origin.
import ./stage { Point }
import ./woodpecker { Pose }

const size = 1.25

pub view Bird(beak: Point, faces_left: Bool, pose: Pose) {
  <g
    class="bird {pose.name}"
    transform="translate({beak.svg()}) scale({if faces_left { -size } else { size }} {size})"
  >
    <g class="figure">
      <g class="body">
        <path class="wing far black" d="M-38 12L-58 22-66 48-54 84-40 58-34 30Z"/>
        <path class="black" d="M-50 58L-30 58-16 100-26 93-31 99Z"/>
        <path class="white" d="M-36 12L-20 10-13 28-16 48-29 67-46 64Z"/>
        <path class="streaks" d="M-20 25l1 9M-26 27v11M-20 40l-2 7M-28 45l-1 8"/>
        <path class="black" d="M-46 2L-20 8-14 24-28 27-52 24Z"/>
        <g class="wing">
          <path class="blue" d="M-44 8L-57 22-60 38-33 34-33 20Z"/>
          <path class="black" d="M-60 38L-58 56-47 84-46 36Z"/>
          <path class="blue" d="M-46 36L-47 84-36 58-33 34Z"/>
          <path class="white" d="M-57 50L-39 47-41 56-54 59Z"/>
        </g>
      </g>
      <path class="black" d="M-47-8L-39-18-26-19-17-9-16 5-23 15-38 17-48 7Z"/>
      <path class="red" d="M-49-6L-45-16-35-22-24-20-27-11-37-10Z"/>
      <path class="cream" d="M-24-20L-17-12-15-5-21 0-22 7-17 9-22 17-32 15-34 7-26 2-24-5-27-11Z"/>
      <path class="beak" d="M-18-5L0 0-18 4Z"/>
      <circle class="white" cx="-31" cy="-4" r="3.8"/>
      <circle class="pupil" cx="-30.5" cy="-4" r="1.9"/>
    </g>
  </g>
}
