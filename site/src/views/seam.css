/* The padding takes no room. It keeps a forced dark mode from taking the seam for an icon. */
svg {
  box-sizing: content-box;
  margin-inline: -12px;
  padding-inline: 12px;
  clip-path: inset(0 round 6px) content-box;
}
