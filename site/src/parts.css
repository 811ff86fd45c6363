/* A swatch is the option's color, under a texture made of light and shade. */
.swatch {
  display: block;
  flex: none;
  width: var(--swatch-width, 2.25rem);
  height: var(--swatch-height, 2.25rem);
  border-radius: var(--radius);
  box-shadow: inset 0 0 0 1px #0002;
  print-color-adjust: exact;
}

.swatch-fabric {
  background-image: radial-gradient(#0003 0.8px, #0000 1.6px), radial-gradient(#fff4 0.8px, #0000 1.6px);
  background-size: 5px 5px, 7px 4px;
}

.swatch-wood {
  background-image:
    repeating-linear-gradient(#0000 0 27px, #0004 27px 28px),
    repeating-linear-gradient(179deg, #0000 0 3px, #0001 4px 5px, #0000 6px 9px),
    repeating-linear-gradient(182deg, #0000 0 6px, #fff2 8px, #0000 10px 17px);
}

.swatch-tile {
  background-image: linear-gradient(#ddd9 2px, #0000 0), linear-gradient(90deg, #ddd9 2px, #0000 0), linear-gradient(150deg, #fff3, #0002);
  background-size: 48px 24px;
}

.swatch-stone {
  background-image:
    repeating-linear-gradient(118deg, #0000 0 26px, #8885 28px, #0000 31px 83px),
    repeating-linear-gradient(152deg, #0000 0 14px, #8883 18px, #0000 24px 61px);
}

.swatch-metal { background-image: linear-gradient(110deg, #0003, #fff7 35%, #0002 60%, #fff4 80%, #0003) }
