<?xml version="1.0" encoding="UTF-8"?>
<SnowProfile xmlns="http://caaml.org/Schemas/SnowProfileIACS/v6.0.3">
  <timeRef><recordTime><TimeInstant>
    <timePosition>2026-12-12T09:30:00-07:00</timePosition>
  </TimeInstant></recordTime></timeRef>
  <locRef><name>North Bowl</name></locRef>
  <snowProfileResultsOf>
    <SnowProfileMeasurements dir="top down">
      <snowPackCond><hS><Components><height uom="cm">74</height></Components></hS></snowPackCond>
      <stratProfile>
        <Layer>
          <depthTop uom="cm">0</depthTop><thickness uom="cm">35</thickness>
          <grainFormPrimary>PP</grainFormPrimary><hardness uom="">F</hardness>
        </Layer>
        <Layer>
          <depthTop uom="cm">35</depthTop><thickness uom="cm">1</thickness>
          <grainFormPrimary>SH</grainFormPrimary><hardness uom="">F</hardness>
        </Layer>
        <Layer>
          <depthTop uom="cm">36</depthTop><thickness uom="cm">19</thickness>
          <grainFormPrimary>RG</grainFormPrimary><hardness uom="">1F</hardness>
        </Layer>
        <Layer>
          <depthTop uom="cm">55</depthTop><thickness uom="cm">2</thickness>
          <grainFormPrimary>MFcr</grainFormPrimary><hardness uom="">K</hardness>
        </Layer>
        <Layer>
          <depthTop uom="cm">57</depthTop><thickness uom="cm">17</thickness>
          <grainFormPrimary>FC</grainFormPrimary><hardness uom="">4F</hardness>
        </Layer>
      </stratProfile>
      <stbTests>
        <ComprTest><failedOn>
          <Layer><depthTop uom="cm">35</depthTop></Layer>
          <Results><testScore>6</testScore><fractureCharacter>SC</fractureCharacter></Results>
        </failedOn></ComprTest>
      </stbTests>
    </SnowProfileMeasurements>
  </snowProfileResultsOf>
</SnowProfile>
