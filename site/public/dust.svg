<svg xmlns="http://www.w3.org/2000/svg" viewBox="0 0 800 760" preserveAspectRatio="none">
  <!-- What earlier sleeves have left on the slate. -->
  <filter id="dust" x="0" y="0" width="1" height="1" color-interpolation-filters="sRGB">
    <feTurbulence type="fractalNoise" baseFrequency="0.003 0.008" numOctaves="4" seed="8"/>
    <feColorMatrix values="0 0 0 0 0.9  0 0 0 0 0.95  0 0 0 0 0.95  0.26 0 0 0 -0.11"/>
  </filter>
  <rect width="800" height="760" filter="url(#dust)"/>
</svg>
