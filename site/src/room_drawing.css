.mirrored { scale: -1 1 }

@media (prefers-color-scheme: dark) {
  svg { filter: brightness(0.8) }
}
