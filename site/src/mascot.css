.shadow { fill: var(--foreground); opacity: 0.1 }
.head { fill: var(--head) }
.belly { fill: var(--belly) }
.cheek { fill: #fff; opacity: 0.35 }
.limb, .face, .swirl { fill: none; stroke-linecap: round; stroke-linejoin: round }
.limb { stroke: var(--limb); stroke-width: 8 }
.face { stroke: #3b1a12; stroke-width: 3.5 }
.swirl { stroke: #fff; stroke-width: 3; opacity: 0.45 }
.hand { fill: #fff4e2; stroke: var(--limb); stroke-width: 4 }

@media (prefers-reduced-motion: no-preference) {
  .moving .patting { transform-origin: 60px 112px; animation: pat 0.45s ease-out infinite alternate }
  .moving .rubbing { transform-origin: 140px 112px; animation: rub 1.4s linear infinite }
}

@keyframes pat {
  to { transform: rotate(-7deg) scaleY(1.1) }
}

@keyframes rub {
  25% { transform: rotate(16deg) }
  50% { transform: rotate(16deg) scale(1.2) }
  75% { transform: scale(1.2) }
}
