.named-fault { margin-top: 0.8rem; padding: 1rem; border: 1px solid var(--suspect); border-radius: 12px; background: #ff4d791c; }
.named-fault strong { display: block; text-wrap: balance; font-size: 1.1rem; line-height: 1.3; }
.doubt { display: inline-block; margin-top: 0.4rem; padding: 0.1rem 0.6rem; border: 1px dashed; border-radius: 99px; color: var(--suspect-text); font-size: 0.8rem; font-weight: 600; }
.named-fault p { margin: 0.4rem 0 0.8rem; }
.named-fault .row { flex-wrap: nowrap; }
.named-fault button { flex: none; }
