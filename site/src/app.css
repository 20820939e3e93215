.top-bar {
  display: flex;
  flex-wrap: wrap;
  align-items: center;
  gap: 0 24px;
  padding: 4px 16px;
  background: #16283c;
  color: #f4f1ea;
}

h1 { display: flex; align-items: center; gap: 8px; min-height: 38px; font-size: 18px }
.project-tabs { flex: 1 1 300px; min-width: 0; overflow-x: auto; border: 0; box-shadow: none }
main { max-width: 1800px; margin: 0 auto; padding: 12px 16px 32px }
