section { gap: 8px; overflow-wrap: anywhere }

h2 {
  display: flex;
  align-items: center;
  gap: 10px;
  font: 700 26px/1.15 var(--font-heading);
  color: var(--route);
}

h2 :global(.letter) { width: 28px; height: 28px; font-size: 16px }

.tipping-point {
  padding: 8px 12px;
  border-radius: 6px;
  background: color-mix(in srgb, var(--route) 11%, var(--sheet));
  font-size: 15px;
  transition: background-color 0.3s;
}
