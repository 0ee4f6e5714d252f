// The walker, with her willow wand. Her feet are at the middle of the drawing.
pub view Figure(is_walking: Bool, faces_west: Bool) {
  <svg
    class="figure"
    class.walking={is_walking}
    class.westward={faces_west}
    viewBox="-50 -50 100 100"
    aria-hidden="true"
  >
    <ellipse fill="#0003" rx="9" ry="3"/>
    <g class="picture">
      <path class="pole leg" d="M-2-10v10h2"/>
      <path class="pole leg other" d="M2-10v10h2"/>
      <path class="coat" d="M-3-24h6l5 17q-8 3-16 0z"/>
      <circle class="sawn" cy="-27" r="4"/>
      <path class="thatch" d="M-8-28l4-2q4-7 8 0l4 2z"/>
      <g class="wand">
        <path d="M6-12q5-15 11-30"/>
        <path class="ribbon" d="M17-42q-5-2-8 2m8-2q-2 5-7 6"/>
        <path class="pole" d="M1-21l6 5"/>
      </g>
    </g>
  </svg>
}
