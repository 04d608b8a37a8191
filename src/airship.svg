<g class="uncross-airship">
  <path class="uncross-trim" d="M52 24 18 10H6l12 30L6 70h12l34-14z"/>
  <path class="uncross-trim" d="M88 64h46l-6 14H94z"/>
  <path d="M12 40C50 4 184 0 190 40 184 80 50 76 12 40z"/>
  <path class="uncross-wire" d="M12 40H190M12 40C60 20 170 18 190 40 170 62 60 60 12 40"/>
  <path class="uncross-wire" d="M190 40h14M204 30 192 100M204 30l12 70M200 54h8l-11 20h15l-20 26M197 74l19 26M186 100h36"/>
  <path d="M99 71h4v3h-4zM109 71h4v3h-4zM119 71h4v3h-4z" stroke="none"/>
  <circle class="uncross-trim" cx="204" cy="29" r="3.5"/>
</g>
