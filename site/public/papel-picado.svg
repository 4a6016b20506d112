<svg xmlns="http://www.w3.org/2000/svg" viewBox="0 0 240 32" width="240" height="32">
  <defs>
    <path id="flag" fill-rule="evenodd" d="M3 0h42v26l-3.5 4-3.5-4-3.5 4-3.5-4-3.5 4-3.5-4-3.5 4-3.5-4-3.5 4-3.5-4-3.5 4L3 26z
      M24 13q-5-5 0-9q5 4 0 9q5-5 9 0q-4 5-9 0q5 5 0 9q-5-4 0-9q-5 5-9 0q4-5 9 0z
      M9 4l2 3-2 3-2-3zM39 4l2 3-2 3-2-3zM9 16l2 3-2 3-2-3zM39 16l2 3-2 3-2-3z"/>
  </defs>
  <use href="#flag" fill="#e23a8a"/>
  <use href="#flag" x="48" fill="#eab232"/>
  <use href="#flag" x="96" fill="#2aa593"/>
  <use href="#flag" x="144" fill="#8a6fd6"/>
  <use href="#flag" x="192" fill="#ec7345"/>
</svg>
