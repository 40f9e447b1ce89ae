// The hen's picture. She's about 36 high, faces right, and is centered on the origin.

pub type Pose = standing | running | flying

pub view Hen(pose: Pose, faces_left: Bool = false) {
  <g
    class="hen hen-{pose.name}"
    transform="scale({if faces_left { -1 } else { 1 }} 1)"
    stroke="#33231a"
    stroke-width="1.3"
    stroke-linejoin="round"
    stroke-linecap="round"
  >
    <path class="leg" d="M-2 9v8h4" fill="none" stroke="#d98a12" stroke-width="2"/>
    <path class="leg far" d="M3 9v8h4" fill="none" stroke="#d98a12" stroke-width="2"/>
    <g class="body">
      <path d="M-9 1Q-19-2-17-12q3 0 4.5 3Q-13-14-10-15q3 5 4 11z" fill="#8c3f1c"/>
      <path d="M4-13q-2-5 1.5-5q1-3.5 3.5-1q4-2 3.5 2q2 2-1 4.5z" fill="#e23b2a"/>
      <path d="M12-11.5l6 2.5l-6 2z" fill="#ffc933"/>
      <path d="M-12-4Q-4-1 2-6C2-17 14-16 13-7c3 10-2 18-12 18C-7 11-12 5-12-4z" fill="#e58f3c"/>
      <path d="M12.5-6.5q3 4 0 5q-2.5-1 0-5z" fill="#e23b2a" stroke-width="0.9"/>
      <circle cx="9" cy="-10" r="1.3" fill="#33231a" stroke="none"/>
      <path class="wing" d="M5 0Q-1-1-7 1q3 7 9 5q4-2 3-6z" fill="#b85f26"/>
    </g>
  </g>
}
